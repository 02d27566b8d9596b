@media print {
  button { display: none }
}
