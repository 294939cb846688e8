/* On a phone, an issue's buttons go below its question. */
#to-confirm li { flex-wrap: wrap }
.question { flex-basis: 20rem }
.question p { font-size: 0.85rem; font-style: italic }
