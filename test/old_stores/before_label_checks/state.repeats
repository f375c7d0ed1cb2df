xÍC‚µT/ñÛôÕ÷ÜP×ÿ)-Àæ˜PD$o“¢b3”Ô¢ä