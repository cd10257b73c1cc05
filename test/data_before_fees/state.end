
3919973415 13873 27 2 5208
