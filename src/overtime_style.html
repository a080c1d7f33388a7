<style>
.overtime { fill: none; stroke: #f7b500; stroke-width: 4 }
.available { fill: #fdf0c8 }
.shift { fill: #9aa5b1 }
.added { fill: #f7b500 }
</style>
