
2098032490 20393 34 2 5466
