
370930075 18168 32 2 8428
