# overlap
A Stet package that plans actions which take time and may have to overlap.
