
3303538301 16988 29 2 9028
