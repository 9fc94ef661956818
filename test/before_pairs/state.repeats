îDu]Ÿ–Á‹KŸÜ,d’Yý¼I‹¶«ÙÝW>Q0¾