
949526294 5102 19 2 2351
