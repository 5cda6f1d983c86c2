/* A long note is cut short here, and its proposal's page has all of it. */
.waiting { display: -webkit-box; -webkit-box-orient: vertical; -webkit-line-clamp: 2; overflow: hidden; overflow-wrap: anywhere; max-width: 26rem; margin: 0.3rem 0 }
