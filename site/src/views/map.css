svg { display: block; width: 100%; user-select: none }

.sky { fill: light-dark(#eef5f7, #171f25) }
.ridge { fill: light-dark(#7fa36f, #6f9c7c); fill-opacity: 0.075 }
