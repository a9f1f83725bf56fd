g»R@'Ч—Ё¦ј/FјЪ©GѓуRЖDn#ў2µu•­эщу