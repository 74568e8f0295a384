/* It's at rest before its shield is lifted. */
.duet { width: min(100%, 46rem); animation: unfold 1.6s ease-in-out }

.sampler { display: block; width: 100%; margin-block: 0.2rem 0.4rem; overflow: visible }
.sampler rect { transform-box: fill-box; transform-origin: center; transition: scale 0.3s, opacity 0.3s }
.sampler .sounding { scale: 1.15 1.8 }
.sampler .resting { opacity: 0.14; scale: 1 }

.choices { justify-content: center; align-items: start }

.knotted { animation: appear 1.5s }
.knotted .scarf { stroke-width: 14; stroke-linejoin: round }
.nodding { transition: rotate 4s, translate 4s }
.asleep .nodding { rotate: 26deg; translate: -4px 5px }
.snore { fill: none; stroke: #fffdf8; stroke-width: 3; stroke-linejoin: round; animation: appear 5s }

@keyframes unfold {
  from { max-height: 0; opacity: 0 }
  to { max-height: 14rem }
}

@media (max-height: 480px) {
  .sampler { display: none }
}
