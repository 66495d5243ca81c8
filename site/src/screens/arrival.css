.arrival {
  position: fixed;
  inset: 0;
  display: grid;
}
