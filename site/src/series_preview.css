/* The form's fields take much of the room. */
ul.dates { max-height: min(14rem, 28dvh); margin-top: 0 }
