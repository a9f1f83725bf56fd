™Κ―Iχ~J°KX¨.›f¶s†ΡΉ9ΏςμωE?i[H