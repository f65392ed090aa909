.figure { animation: step-in 0.6s ease-out; }
.puddle { transition: scale 1.6s ease-out; }
.puddle path { transition: fill 1s; }
.eel { animation: drift 4s ease-in-out infinite alternate; }
.drip { opacity: 0; animation: fall 3s ease-in infinite; }

.ripple {
  transform-box: fill-box;
  transform-origin: center;
  animation: ripple 3s ease-out infinite;
}

@keyframes step-in { from { opacity: 0; translate: 0 20px; } }
@keyframes drift { to { translate: 8px -5px; } }
@keyframes ripple { from { scale: 0.1; } 60%, to { opacity: 0; scale: 1.2; } }
@keyframes fall { 50%, 82% { opacity: 1; translate: 0 0; } to { opacity: 1; translate: 0 68px; } }
