.alert { margin-top: 14px; }
.celebration { border: 2px solid #c99a2e; background: radial-gradient(#fff7dc, #ffdf6b); }
