##gff-version 3
2L	lab	chromosome	1	9000	.	.	.	ID=2L
2L	lab	gene	1000	2000	.	+	.	ID=g1;Name=Adh
2L	lab	mRNA	1000	2000	.	+	.	ID=t1;Parent=g1
2L	lab	five_prime_UTR	1000	1099	.	+	.	Parent=t1
2L	lab	start_codon	1100	1102	.	+	0	Parent=t1
2L	lab	CDS	1100	1199	.	+	0	Parent=t1
2L	lab	CDS	1500	1699	.	+	2	Parent=t1
2L	lab	ncRNA_gene	3000	3500	.	-	.	ID=g2
2L	lab	lnc_RNA	3000	3500	.	-	.	ID=t2;Parent=g2
2L	lab	exon	3000	3500	.	-	.	Parent=t2
##FASTA
>2L
ACGT
