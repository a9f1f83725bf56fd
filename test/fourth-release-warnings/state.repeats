µ·)O[¦#A)їЮ"–FщK‚ZХeЮДҐѓ(goб`Удwj