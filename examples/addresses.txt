/fees.html
/phys/labs/laser.html
/library
