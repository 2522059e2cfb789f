feed_lang,feed_version
pt-BR,2027-01
