feed_publisher_name,feed_publisher_url,feed_lang,feed_version
Viação Serra Azul,https://example.com,pt-BR,2027-01
