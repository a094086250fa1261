# shapesort

Groups the nearly identical marks on scanned pages, to expose a scanner's dropped rows and
distortions.
