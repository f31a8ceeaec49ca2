##gff-version 3
2L	flylab	gene	1000	2000	.	+	.	ID=gene1;Name=Adh
2L	flylab	mRNA	1000	2000	.	+	.	ID=mrna1;Parent=gene1
2L	flylab	exon	1000	1199	.	+	.	Parent=mrna1
2L	flylab	exon	1500	2000	.	+	.	Parent=mrna1
2L	flylab	CDS	1100	1199	.	+	0	Parent=mrna1
2L	flylab	CDS	1500	1699	.	+	2	Parent=mrna1
