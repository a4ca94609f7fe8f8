.suspects { display: grid; gap: 0.3rem }
progress { width: 100% }
.suspects p { font-size: 0.8rem }
