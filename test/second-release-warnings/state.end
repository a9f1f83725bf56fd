
634141628 7727 6 3 7058
8
