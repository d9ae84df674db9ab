.beak {
  fill: light-dark(#5b4226, #f0c987);
}
