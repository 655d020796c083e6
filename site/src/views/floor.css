.floor {
  display: block;
  width: 100%;
  border-radius: 6px;
}
