# pagemerge
A Stet package that finds identical pages among running guests, merges the ones that have stopped
changing, and separates them again on a write.
