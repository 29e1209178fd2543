.headline dd { overflow-wrap: anywhere }
.answer { font-size: 1.6rem }
#head-to-head > p { max-width: none }
.rating { margin-top: 1rem }
.pair { display: flex; flex-wrap: wrap; gap: 0.25rem 1rem }
.pair, .verdict { white-space: normal; overflow-wrap: anywhere }
