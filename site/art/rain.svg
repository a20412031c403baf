<svg xmlns="http://www.w3.org/2000/svg" viewBox="0 0 160 160" stroke="#b9d4f5" stroke-linecap="round">
  <path opacity=".4" d="M12 8v22M58 70v26M101 22v20M139 104v24M33 118v22"/>
  <path opacity=".18" d="M25 60v14M44 14v15M78 126v16M84 40v13M117 78v15M150 30v14M5 100v13M109 136v13"/>
</svg>
