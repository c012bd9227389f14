.scenery {
  position: relative;
  display: grid;
  grid-template-columns: repeat(4, minmax(0, 1fr));
  container-type: inline-size;
  overflow: hidden;
  border: 2px solid var(--ink);
  border-radius: 14px;
  background-color: var(--air);
  background-image: linear-gradient(transparent, #fff9 60%);
  transition: background-color 0.9s;
}

.spring { --air: #a9dbe0; --grass: #8fb94e; --leaves: #f8c0c4; --fruit: #fff; --flake: #fde3e6 }
.summer { --air: #ffd977; --grass: #6da23c; --leaves: #6da23c; --fruit: var(--red); --flake: transparent }
.fall { --air: #f6b48c; --grass: #b9a043; --leaves: #e5762a; --fruit: var(--yellow); --flake: #d9631f }
.winter { --air: #9fb0d4; --grass: #f6f9ff; --leaves: #f6f9ff; --fruit: var(--red); --flake: #fff; --snow: #fff; --lamp: var(--yellow) }

.scenery :global(.house) { display: block; width: 100%; height: auto; overflow: visible }
.scenery :global(.leaves) { fill: var(--leaves); transition: fill 0.9s }
.scenery :global(.fruit) { stroke: var(--fruit); stroke-width: 5 }
.scenery :global(.snow) { fill: none; stroke: var(--snow, transparent); stroke-width: 6 }
.scenery :global(.window) { fill: var(--lamp, var(--sky)) }

.weather { position: absolute; inset: 0 0 auto; height: 17cqw; overflow: hidden }
i { position: absolute; top: -8px; width: 7px; height: 7px; border-radius: 70% 20%; background: var(--flake); animation: drift 7s linear infinite }
.winter i { border-radius: 50% }

@keyframes drift {
  to { transform: translate(3rem, 19cqw) rotate(400deg) }
}
