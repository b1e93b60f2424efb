svg {
  --label-size: 20px;
  display: block;
  width: 100%;
  touch-action: none;
  user-select: none;
  -webkit-user-select: none;
}

@media (max-width: 640px) {
  svg { --label-size: 34px }
}
