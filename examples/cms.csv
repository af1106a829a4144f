kind,from,to,department
query,/page.php?id=7,/law/fees,Law
query,/page.php?lang=fr&id=7,/fr/frais,Languages
exact,/page.php,/search,Web
