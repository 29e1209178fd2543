.measures { --column-width: 24rem }
.stats dd { overflow-wrap: anywhere }
