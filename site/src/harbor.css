.harbor { display: grid; grid-template-rows: auto 1fr; overflow: hidden; container-type: inline-size }
