# Manuscript to Sample Chapters

Turns a novelist's hand-formatted manuscript into sample chapters for her website. So far it only reads the manuscript.
