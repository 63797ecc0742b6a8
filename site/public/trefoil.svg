<svg xmlns="http://www.w3.org/2000/svg" viewBox="0 0 64 64" fill="none" stroke="#2f8a80" stroke-width="5" stroke-linecap="round" stroke-linejoin="round">
  <path d="M50.7 31.9 51.8 32.8 52.8 33.8 53.6 34.7 54.4 35.7 55.2 36.8 55.8 37.8 56.3 38.9 56.7 40.0 57.0 41.0 57.3 42.1 57.4 43.2 57.4 44.2 57.4 45.2 57.2 46.2 57.0 47.2 56.6 48.1 56.2 48.9 55.6 49.8 55.0 50.5 54.3 51.2 53.5 51.9 52.7 52.4 51.8 52.9 50.8 53.3 49.8 53.7 48.7 53.9 47.5 54.1 46.3 54.2 45.1 54.2 43.9 54.1 42.6 53.9 41.3 53.6 40.0 53.2 38.7 52.8 37.4 52.2 36.1 51.6 34.8 50.9 33.5 50.1 32.3 49.2 31.1 48.2 29.9 47.2 28.8 46.1 27.7 44.9 26.7 43.7 25.7 42.4 24.8 41.0 23.9 39.7 23.2 38.2 22.5 36.8 21.8 35.3"/>
  <path d="M20.0 20.3 20.2 19.0 20.5 17.6 20.9 16.4 21.4 15.2 22.0 14.1 22.6 13.0 23.2 12.0 23.9 11.1 24.7 10.3 25.5 9.6 26.4 8.9 27.3 8.4 28.2 7.9 29.1 7.6 30.1 7.3 31.0 7.2 32.0 7.1 33.0 7.2 33.9 7.3 34.9 7.6 35.8 7.9 36.7 8.4 37.6 8.9 38.5 9.6 39.3 10.3 40.1 11.1 40.8 12.0 41.4 13.0 42.0 14.1 42.6 15.2 43.1 16.4 43.5 17.6 43.8 19.0 44.0 20.3 44.2 21.7 44.3 23.2 44.3 24.6 44.3 26.1 44.1 27.7 43.9 29.2 43.6 30.7 43.2 32.3 42.7 33.8 42.2 35.3 41.5 36.8 40.8 38.2 40.1 39.6 39.2 41.0 38.3 42.4 37.3 43.7"/>
  <path d="M25.3 52.8 24.0 53.2 22.7 53.6 21.4 53.9 20.1 54.1 18.9 54.2 17.7 54.2 16.5 54.1 15.3 53.9 14.2 53.7 13.2 53.3 12.2 52.9 11.3 52.4 10.5 51.9 9.7 51.2 9.0 50.5 8.4 49.8 7.8 49.0 7.4 48.1 7.0 47.2 6.8 46.2 6.6 45.2 6.6 44.2 6.6 43.2 6.7 42.1 7.0 41.0 7.3 40.0 7.7 38.9 8.2 37.8 8.8 36.8 9.6 35.7 10.4 34.7 11.2 33.8 12.2 32.8 13.3 31.9 14.4 31.1 15.6 30.2 16.9 29.5 18.2 28.8 19.6 28.2 21.0 27.6 22.5 27.1 24.0 26.7 25.6 26.3 27.2 26.1 28.8 25.9 30.4 25.7 32.0 25.7 33.6 25.7 35.2 25.9 36.8 26.1"/>
</svg>
