# Lengths in stock, in mm
286
288
290
292
294
