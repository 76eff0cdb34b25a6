
2755695257 4158 16 2 2168
