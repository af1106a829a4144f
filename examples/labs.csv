kind,from,to,department
folder,/phys/labs/,/labs/,Estates
