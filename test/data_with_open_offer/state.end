
2392202276 3033 13 2 1932
