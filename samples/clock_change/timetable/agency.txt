agency_name,agency_url,agency_timezone
Viação Serra Azul,https://example.com,America/Sao_Paulo
