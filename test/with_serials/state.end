
3079533286 8332 16 2 4348
