.gym {
  container: gym / inline-size;
  position: relative;
  display: flex;
  flex-wrap: wrap;
  row-gap: 8px;
}

svg { width: 100%; border-radius: 6px; }

.seated {
  display: grid;
  align-content: end;
  justify-items: center;
  margin: 0;
  color: white;
  line-height: 1.15;
}

.seated small { color: #c3cbea; font-size: clamp(0.62rem, 1.8cqi, 0.85rem); }
.seated b { font-size: 1.6rem; font-weight: 800; }
