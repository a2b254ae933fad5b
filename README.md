# Hang Up, Keep Your Place
A front desk's waiting line, served over TCP in lines of text.
