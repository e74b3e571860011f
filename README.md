# colcheck

Catches numbers that stray across the fixed columns of a structural model file.
