ÓÖ²½©ƒ+zÀùG}¿>šÚ.Ÿ¡tù#­ª"0™–ùð