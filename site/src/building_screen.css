/* This puts the button level with the fields, below their labels. */
form.row > button { margin-top: 1.625rem }
.list:empty { display: none }
