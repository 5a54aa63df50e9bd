.commentary { display: grid; align-content: start; gap: 6px; min-height: 66px; }
