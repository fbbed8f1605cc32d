.drawdown { margin: 0; font-size: 0.875rem; line-height: 1.25rem; overflow-wrap: anywhere }
