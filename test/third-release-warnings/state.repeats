›
du[э0OҐ8Ч~!ВЃ)ИЃхэеµЌж?SцSвСюJ