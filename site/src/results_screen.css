.measures { --column-width: 30rem }
.measures.many { --column-width: 50rem }
.stats dd { font-size: 1.6rem; overflow-wrap: anywhere }
#basis { max-width: none }
#remarks { --column-width: 20rem }
