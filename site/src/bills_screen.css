.own-tab { flex-wrap: wrap }
.how { display: block }
