# knitpack
A nested tag-length-value format for an invented knitting machine, as a Stet package.
