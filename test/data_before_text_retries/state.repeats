?Ø¢|o“íLÃ@ÜB•ÿÕzPc¾ Œ¸ÈÃÐ×µ2iåQ–