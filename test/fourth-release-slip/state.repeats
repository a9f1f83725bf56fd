┴L7Г╠╡2ТPЮ■┌▌Бо$,їМu
▓ц─╘│Ї-&╩Г