color,confused_with
#d62728,#2ca02c
#d62728,#8c564b
#2ca02c,#ff7f0e
#1f77b4,#9467bd
