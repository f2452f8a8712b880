# chartdiff

A package that compares two renderings of a chart by structural similarity, and tells a test whether
the picture changed noticeably, and where.
