.own-tab { flex-wrap: wrap }
.own-tab > :first-child { flex-basis: 10rem }
.own-tab > :global(.tab-buttons) { flex: none }
.how { display: block }
