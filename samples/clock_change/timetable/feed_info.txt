feed_version
2018-11
