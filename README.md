# Genome Annotation Intake

An HTTP service that checks and keeps the gene annotations of a consortium's labs. See SPEC.md.
