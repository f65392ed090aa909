.lighting { animation: ink-in 1.4s 0.3s backwards; }
