.gym {
  container: gym / inline-size;
  position: relative;
  display: flex;
  flex-wrap: wrap;
  row-gap: 8px;
}

svg { width: 100%; border-radius: 6px; }

.seated {
  container-type: inline-size;
  display: grid;
  align-content: end;
  justify-items: center;
  margin: 0;
  color: white;
  line-height: 1.15;
}

.seated small { color: #c3cbea; font-size: min(0.85rem, 20cqi); }
.seated b { font-size: 1.6rem; font-weight: 800; }
