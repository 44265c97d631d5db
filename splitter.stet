// Splits a tagged paragraph of a Japanese or English manual into segments for translation.
