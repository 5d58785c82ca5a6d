
1619693477 41732 50 2 4459
